<svg xmlns="http://www.w3.org/2000/svg" viewBox="-20 -30 70 70"><g transform="rotate(-20 15 5)"><path fill="#f5b83d" d="M-12-12H9Q13 2 28 3Q44 3 45 15H-15Q-17 3-12-12Z"/><path fill="#8a5226" d="M-15 14H45Q44 22 40 22H14L2 18V22H-14Z"/></g></svg>
