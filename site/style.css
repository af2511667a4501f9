@import "stet/look";

@palette { color: #27346e; gray: warm }

.indigo { --side: #232f68; --side-far: #4a5a9e; --side-plume: #6ea3e6 }
.rust { --side: #932c14; --side-far: #bd5d3a; --side-plume: #f2a93b }
main { --portrait: 112px }
