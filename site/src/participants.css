.sitting a, .sitting small { display: block }
.sitting a { min-width: 5rem; white-space: normal; overflow-wrap: anywhere }
