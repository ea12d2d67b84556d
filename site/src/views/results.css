.results button { height: auto; text-align: start; white-space: normal; }
