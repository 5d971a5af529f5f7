.bunting {
  display: flex;
  justify-content: center;
  gap: 0.4rem;
  overflow: hidden;
  border-top: 1px solid var(--input);
}
.bunting i {
  flex: none;
  width: 1.35rem;
  height: 1.7rem;
  background: #d6336c;
  clip-path: polygon(0 0, 100% 0, 100% 100%, 50% 68%, 0 100%);
}
.bunting i:nth-child(5n + 2) { background: #f5b81c }
.bunting i:nth-child(5n + 3) { background: #2f9e62 }
.bunting i:nth-child(5n + 4) { background: #3b82d6 }
.bunting i:nth-child(5n) { background: #f07f2d }
