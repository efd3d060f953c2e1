.alert { padding: 0.3rem 0.6rem; border: 1px solid var(--wine); color: var(--wine); font-size: 0.85rem; line-height: 1.3 }
