details { padding: 0 12px; border: 0; border-radius: 12px; background: var(--parchment) }
summary { padding: 7px 0; font-weight: 600 }
p { padding-bottom: 9px; line-height: 1.35 }
