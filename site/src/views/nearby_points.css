.nearby { display: grid; gap: 0.3rem; padding: 0 0.25rem }
.reach { display: grid; grid-template-columns: auto 1fr 3.6rem; align-items: center; gap: 0.6rem }
.reach label { font-weight: normal }
.reach input { width: 100%; min-width: 0 }
output { text-align: end; font-weight: 600; white-space: nowrap }
