input { flex: 1 1 130px; width: 0; min-height: 30px; margin-left: -6px; padding: 0 6px; font: 700 19px var(--font-heading) }
input:not(:hover, :focus) { border-color: transparent; background: none; box-shadow: none }

@media (max-width: 500px) { input { flex-basis: 85% } }
