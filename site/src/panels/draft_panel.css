form.row { align-items: center }
form.row > * { flex: none; margin: 0 }
input { width: 64px; min-height: 28px }
