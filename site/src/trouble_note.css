.trouble { display: flex; gap: 0.375rem; align-items: center; margin: 0.125rem 0 0; color: var(--destructive); font-size: 0.875rem; font-weight: 600 }
