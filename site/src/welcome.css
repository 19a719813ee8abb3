.welcome {
  display: flex;
  flex-wrap: wrap;
  align-content: center;
  align-items: center;
  gap: 2rem 4rem;
  max-width: 64rem;
  min-height: 100dvh;
  margin-inline: auto;
  padding: 1.5rem;
}

.pitch { --gap: 1.25rem; flex: 1 1 26rem; min-width: 0 }
.pitch h1 { font-size: clamp(1.7rem, 4vw, 2.5rem); line-height: 1.15 }
.wordmark { color: var(--primary-text); font-size: 1.1rem; font-weight: 700 }
