.requests small { display: block; overflow: visible; white-space: normal }
