<svg xmlns="http://www.w3.org/2000/svg" viewBox="-2 0 28 28"><path fill="#b8492e" d="M7 2h10l-1.5 3.5C20 7 22 10 22 14c0 5-4 9-6.5 12h-7C6 23 2 19 2 14c0-4 2-7 6.5-8.5z"/></svg>
