.choice-field { display: grid; grid-template-columns: auto 1fr auto; align-items: center; gap: 0.6rem }
.choice-field > div input { width: 100% }
