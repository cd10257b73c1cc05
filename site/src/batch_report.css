.report { overflow-wrap: anywhere }
.report p { margin: 0 }
.report small { display: block; overflow: visible; white-space: normal }
