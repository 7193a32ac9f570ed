article { outline: none }
.parts { display: grid; grid-template-columns: max-content minmax(0, 1fr); align-items: start; gap: 7px 14px }
.parts h3 { padding-top: 8px }
