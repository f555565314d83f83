.tip {
  display: flex;
  flex-wrap: wrap;
  align-items: center;
  justify-content: end;
  gap: 0.4rem 0.75rem;
  width: min(100%, 42rem);
  padding: 0.4rem 0.4rem 0.4rem 0.9rem;
  border-radius: 0.9rem;
  outline: none;
  background: rgb(16 14 32 / 0.94);
  box-shadow: inset 0 0 0 1px var(--jade);
  pointer-events: auto;
}

p {
  flex: 1 1 13rem;
  margin: 0;
  color: #f3e6d2;
  line-height: 1.3;
}

.replies {
  display: flex;
  align-items: center;
  gap: 0.5rem;
}

progress {
  width: 9rem;
}

.take {
  border-color: transparent;
  border-radius: 0.6rem;
  background: var(--jade);
  color: #06301c;
  font-weight: 600;
}

/* A small stage has no room for the card beside the loop, so it goes at the foot of the window. */
@media (max-width: 52rem), (max-height: 34rem) {
  .tip {
    position: fixed;
    z-index: 1;
    inset: auto 0 0;
    width: min(100% - 1.2rem, 42rem);
    margin: auto;
    border-radius: 0.9rem 0.9rem 0 0;
    background: #100e20;
  }
}
