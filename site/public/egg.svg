<svg xmlns="http://www.w3.org/2000/svg" viewBox="20 29 60 60"><path d="M50 34c12 0 19 20 19 31a19 19 0 0 1-38 0c0-11 7-31 19-31zM32 60l9 6l9-8l9 8l9-6" fill="#f7e3ab" stroke="#232f68" stroke-width="4" stroke-linejoin="round"/></svg>
