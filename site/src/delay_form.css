.when { display: grid; grid-template-columns: repeat(auto-fit, minmax(8rem, 1fr)); gap: 0.75rem }
.verdict { --gap: 0.5rem; overflow-wrap: anywhere }
.move span { white-space: nowrap }
