.notice {
  display: flex;
  flex-wrap: wrap;
  gap: 0.5rem 1rem;
  align-items: center;
  padding: 0.6rem 1.15rem;
  border-radius: 0.75rem;
  background: color-mix(in srgb, var(--settled) 10%, transparent);
}
.notice p { flex: 1 1 18rem; }
.blank { justify-items: center; padding: 3.5rem 1.5rem; text-align: center; }
.blank p { max-width: 32rem; line-height: 1.8; }
code { white-space: nowrap; }
