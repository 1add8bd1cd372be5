form { max-width: none; --code-min-height: 14rem; --code-max-height: 30rem }
.help { display: grid; grid-template-columns: repeat(auto-fit, minmax(min(18rem, 100%), 1fr)); gap: .75rem 1.5rem; margin: .4rem 0 .6rem; padding: .75rem 1rem; border-radius: var(--radius); background: var(--secondary); font-size: .875rem }
.help > div { display: block }
.help code { padding: 0; background: none; color: var(--foreground); font-weight: 600 }
.help dd { margin: 0; color: var(--muted-foreground) }
