<!doctype html>
<html lang="en">
<head>
  <meta charset="utf-8">
  <meta name="viewport" content="width=device-width, initial-scale=1">
  <title>Let One Worry Go</title>
  <meta name="description" content="A quiet five-minute puzzle. Untangle a web of worries, snip one thread, and let a sleepless moon rest.">
  <meta name="theme-color" content="#171433">
  <link rel="icon" href="/moon.svg">
  %SCRIPTS%
  %STYLES%
</head>
<body></body>
</html>
