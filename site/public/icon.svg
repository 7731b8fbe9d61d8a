<svg xmlns="http://www.w3.org/2000/svg" viewBox="0 0 32 32"><rect width="32" height="32" rx="7" fill="#1f5fbf"/><path d="M2 27 10 13l3 5 7-13 10 22z" fill="#f7f2e6"/></svg>
