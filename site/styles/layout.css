body { background: var(--paper) }

.masthead {
  display: flex;
  align-items: center;
  gap: 0.5rem 1rem;
  padding: 0.55rem 1.25rem;
  background: var(--indigo);
  color: #f8f2e6;
}

.masthead h1 { margin: 0; font-size: 1.5rem; color: inherit; white-space: nowrap }

.desk { max-width: 110rem; margin: 0 auto; padding: 1rem 1.25rem 3rem }
