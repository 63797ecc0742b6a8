ul { max-height: 13rem; padding: 0; overflow-y: auto; list-style: none; }
