.holder { display: flex; flex-wrap: wrap; align-items: center; gap: 1rem 1.5rem }
.holder > div { display: grid; flex: 1 1 14rem; gap: 0.25rem }
.holder p { margin: 0 }
.holder h2 { margin: 0; font-size: 1.4rem }

/* The winner's door plate, in brass. */
.plate {
  padding: 0.7rem 1.4rem;
  border-radius: 0.75rem;
  outline: 1.5px solid #8a650866;
  outline-offset: -6px;
  background: linear-gradient(150deg, #ffe9a3, #f2b731);
  box-shadow: 0 3px 10px #8a650840;
  color: #452d00;
  font: 700 2.2rem / 1.2 var(--font-heading);
}

.order li { align-items: center }
.rank { min-width: 2.4em; color: var(--muted-foreground); font-variant-numeric: tabular-nums }
.order small { white-space: normal }
