<svg xmlns="http://www.w3.org/2000/svg" viewBox="0 0 32 32"><rect width="32" height="32" rx="7" fill="#232a47"/><circle cx="19" cy="14" r="8" fill="#ffc53d"/><path d="M5 32V11h10v21zM18 32V24h9v8z" fill="#6f8fc0"/></svg>
