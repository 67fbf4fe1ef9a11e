button.ghost { position: absolute; top: 0.55rem; right: 0.55rem; font-size: 1.15rem }
