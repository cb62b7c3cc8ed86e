.unsent-bar {
  position: fixed; inset: auto 0 var(--bottom-nav); z-index: 2;
  display: flex; align-items: center; gap: .5rem; height: var(--unsent-bar); padding-inline: max(1rem, 50% - 25.5rem);
  border-top: 2px solid var(--destructive); background: var(--destructive-soft);
}
.unsent-bar p { flex: 1; margin: 0; color: var(--destructive); font-weight: 600 }
.unsent-bar button { min-height: 2.75rem }
