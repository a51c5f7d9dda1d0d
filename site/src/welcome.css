.welcome { display: grid; grid-template-columns: repeat(auto-fit, minmax(min(20rem, 100%), 1fr)); gap: 2rem; align-items: center; padding-block: 3vh }
.name { max-width: 29rem; padding: 6px; border-radius: 6px; background: linear-gradient(#b9bec3, #868c92) }
.name :global(.space text) { display: none }
p { max-width: 29rem; margin-top: 1.25rem; font: 1.45rem/1.4 var(--font-type) }
