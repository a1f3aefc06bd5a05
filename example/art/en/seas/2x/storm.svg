<svg xmlns="http://www.w3.org/2000/svg" viewBox="0 0 63 88"><rect width="63" height="88" rx="4" fill="silver"/><text x="8" y="48">Storm</text></svg>
