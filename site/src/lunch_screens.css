.lunch { --gap: 1.25rem }
.switcher a { max-width: 100%; overflow: hidden }
.switcher [aria-current] { background: var(--foreground); color: var(--background) }

.progress {
  padding: .45rem .9rem;
  border: 1px solid var(--border);
  border-radius: 2rem;
  background: var(--card);
  font-weight: 600;
  white-space: normal;
}
