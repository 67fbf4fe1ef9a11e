<svg xmlns="http://www.w3.org/2000/svg" viewBox="0 0 32 32"><circle cx="16" cy="16" r="15" fill="#fae6b4"/><path d="M7 18q3 3 6 0m6 0q3 3 6 0M13 24q3 2 6 0" fill="none" stroke="#4a2a45" stroke-width="1.8" stroke-linecap="round"/></svg>
