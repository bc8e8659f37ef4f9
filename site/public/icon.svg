<svg xmlns="http://www.w3.org/2000/svg" viewBox="0 0 32 32"><circle cx="16" cy="16" r="15" fill="#c8351b"/><path d="M16 16c-4-7-10-5-10 0s6 7 10 0 10-5 10 0-6 7-10 0z" fill="none" stroke="#f7cd6b" stroke-width="3.2"/></svg>
