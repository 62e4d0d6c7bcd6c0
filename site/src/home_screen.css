.year { --strip-height: 2.75rem }
section + .year { margin-top: 2rem }
.tile { gap: 1rem 1.5rem }
.summary { display: grid; align-content: center; justify-items: start; gap: .25rem }
@media (width > 60rem) { .tile { grid-template-columns: 2fr 3fr } }
