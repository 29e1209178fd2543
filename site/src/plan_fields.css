.prototype { display: grid; grid-template-columns: auto 1fr auto; align-items: center; gap: 0.5rem }
.prototype input { width: 100% }
