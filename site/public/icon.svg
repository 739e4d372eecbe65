<svg xmlns="http://www.w3.org/2000/svg" viewBox="0 0 32 32"><rect width="32" height="32" rx="7" fill="#1b5489"/><g fill="#f2b544" stroke="#6b4310"><rect x="4" y="19" width="12" height="7" rx="3"/><rect x="16" y="19" width="12" height="7" rx="3"/><rect x="10" y="12" width="12" height="7" rx="3"/></g><path d="M5 8q2.75-3 5.5 0t5.5 0 5.5 0 5.5 0" fill="none" stroke="#bfe3fa" stroke-width="1.8" stroke-linecap="round"/></svg>
