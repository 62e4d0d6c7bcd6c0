.cut { width: 38rem }

/* The French labels are wider than a phone. */
.opener { max-width: 100%; height: auto; padding-block: .3rem; white-space: normal }
