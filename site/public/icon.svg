<svg xmlns="http://www.w3.org/2000/svg" viewBox="0 0 32 32"><rect width="32" height="32" rx="8" fill="#1c7551"/><circle cx="9.5" cy="21" r="4.5" fill="#fff"/><g fill="none" stroke="#fff" stroke-width="1.8" stroke-linecap="round"><circle cx="22.5" cy="21" r="3.7" stroke-dasharray="1 2.87"/><path d="M22.5 13.5c-2-8-11-8-13 0m-1.3-4l1.3 4 3.6-2"/></g></svg>
