<svg xmlns="http://www.w3.org/2000/svg" viewBox="0 0 32 32"><rect width="32" height="32" rx="7" fill="#1d1b4b"/><circle cx="16" cy="13" r="11" fill="#ffd479" opacity=".25"/><path d="M10 9h12l-3 10h-6z" fill="#ffd479"/><path d="M8 9l8-6 8 6zM14.5 19h3v11h-3z" fill="#bcbce0"/></svg>
