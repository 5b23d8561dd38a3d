.tools { display: flex; flex-wrap: wrap; justify-content: center; gap: 0.5rem }
.tools[inert] { opacity: 0.3 }
