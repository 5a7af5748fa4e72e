hgroup { flex: 1 1 18rem }
.which { display: flex; flex-wrap: wrap; align-items: center; gap: 0 0.5rem }
.which small { flex-basis: 100%; font-weight: 400; white-space: normal }
.actions { display: flex; align-items: center; justify-content: end; gap: 0.25rem }
label { margin: 0; white-space: nowrap }
