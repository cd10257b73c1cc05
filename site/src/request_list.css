.requests small { display: block; overflow: visible; white-space: normal }
.requests cite { overflow-wrap: anywhere }
