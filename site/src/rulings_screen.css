.revoked { color: var(--muted-foreground); text-decoration: line-through }
.ruling, .note { padding-block: .3rem }
.note bdi { overflow: clip }
