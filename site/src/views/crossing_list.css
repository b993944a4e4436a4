.crossings { flex: 1; min-height: 0; overflow-y: auto; font-size: 0.875rem }
ol { margin: 0; padding: 0 0.5rem 0 2.5rem }
li { margin: 0; padding-block: 0.25rem }
li::marker, small { color: var(--muted-foreground) }
small { float: right }
b { border-bottom: 3px solid; font-weight: 600 }
