<svg xmlns="http://www.w3.org/2000/svg" viewBox="0 0 32 32"><rect width="32" height="32" rx="7" fill="#10324a"/><path d="M16 27 8 21l16-7-8-6" fill="none" stroke="#fff" stroke-width="2.5" stroke-linejoin="round" stroke-linecap="round"/><circle cx="16" cy="8" r="4" fill="#ff8a1f"/></svg>
