output { padding-block: .3rem; font-weight: 600 }
