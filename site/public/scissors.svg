<svg xmlns="http://www.w3.org/2000/svg" width="32" height="32" fill="none" stroke-linecap="round"><use href="#shape" stroke="#fff" stroke-width="5"/><g stroke="#4a2a45" stroke-width="2.2"><g id="shape"><circle cx="10" cy="25" r="3.5"/><circle cx="22" cy="25" r="3.5"/><path d="M12 22 23 4M20 22 9 4"/></g></g></svg>
