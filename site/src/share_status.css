.share { padding-top: 0.5rem; border-top: 1px solid var(--border); font-size: 0.875rem }
