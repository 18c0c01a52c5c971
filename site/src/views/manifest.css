.settings { margin: 0.6rem 0 0; padding: 0; list-style: none; }

@media screen { .settings { display: none; } }
