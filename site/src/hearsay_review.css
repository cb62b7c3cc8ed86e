div > p { margin: 0 }
