.revisions p { margin: 0 }
.revisions small { display: block; overflow: visible; white-space: normal }
