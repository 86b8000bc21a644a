.about { white-space: normal; overflow-wrap: anywhere }
.about :global(p) { margin: 0; font-weight: 400 }
