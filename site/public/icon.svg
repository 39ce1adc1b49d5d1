<svg xmlns="http://www.w3.org/2000/svg" viewBox="0 0 32 32"><path d="M9 3h14l8 13-8 13H9L1 16z" fill="#ffc933"/><path d="m10 16 4 5 8-10" fill="none" stroke="#14263d" stroke-width="3.5" stroke-linecap="round" stroke-linejoin="round"/></svg>
