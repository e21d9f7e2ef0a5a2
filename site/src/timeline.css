.timeline { display: grid; grid-template-columns: auto minmax(50rem, 1fr); gap: 0.4rem 1rem; align-items: center; padding-bottom: 0.5rem; overflow-x: auto }
.timeline > strong { white-space: nowrap }
.months { position: relative; grid-column: 2; height: 1.4rem; color: var(--muted-foreground) }
.months small { position: absolute; padding-left: 0.3rem; border-left: 1px solid var(--border); white-space: nowrap }
.lane { position: relative; height: 2rem; border: 1px solid var(--border); border-radius: 0.3rem; background: var(--card) }
.lane > div { position: absolute; inset-block: 0.2rem }
.bar { overflow: hidden; border-radius: 0.2rem; color: var(--primary-text); font-size: 0.78rem; font-weight: 600; line-height: 1.5rem; text-indent: 0.7rem; text-overflow: ellipsis; white-space: nowrap }
.lane > .wanted { inset-block: -0.15rem; border: 2px solid var(--at-risk); border-radius: 0.25rem; pointer-events: none }
.lane > .today { inset-block: -0.25rem; border-left: 1px solid var(--foreground); pointer-events: none }

.loan { --fill: var(--primary) }
.late { --fill: var(--destructive) }
.kept { --fill: repeating-linear-gradient(120deg, color-mix(in oklab, var(--primary) 24%, var(--card)) 0 2px, color-mix(in oklab, var(--primary) 9%, var(--card)) 2px 6px) }
.held { --fill: repeating-linear-gradient(60deg, color-mix(in oklab, var(--muted-foreground) 28%, var(--card)) 0 2px, color-mix(in oklab, var(--muted-foreground) 10%, var(--card)) 2px 6px) }
.bar, .legend::before { background: var(--fill) }
.legend { display: inline-flex; gap: 0.35rem; align-items: center; color: var(--muted-foreground) }
.legend::before { content: ""; width: 1rem; height: 0.7rem; border-radius: 0.15rem }
.legend.wanted::before { border: 2px solid var(--at-risk) }
