.recording { width: 38rem }

/* The label has dates in it, and is wider than a phone. */
.opener { max-width: 100%; height: auto; padding-block: .3rem; white-space: normal }
