form { max-width: none }
.days { display: grid; grid-template-columns: repeat(auto-fit, minmax(9rem, 1fr)); align-items: end; gap: .75rem 1rem; max-width: 38rem }
p { margin: 0; max-width: none }
/* It stays in the page, so that a screen reader hears when it's filled. */
[role=status]:empty { position: absolute }
