
3698742734 7578 9 2 5431
