<svg xmlns="http://www.w3.org/2000/svg" viewBox="0 0 32 32"><rect width="32" height="32" rx="6" fill="#14283c"/><path d="M5 16h6v10H5zM21 14h6v12h-6z" fill="#e6b35c"/><path d="M13 6h6v20h-6z" fill="#7fb0e0"/></svg>
