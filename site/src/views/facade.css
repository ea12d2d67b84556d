.sky {
  --wall: #5a4f78;
  --trim: #7d70a0;
  position: relative;
  padding: 2.6rem 2.2rem 0;
  border-bottom: 4px solid #0c1128;
  background: linear-gradient(#141b3d, #2a3470 65%, #7a5583);
}

/* The moon, and the stars as shadows of one dot */
.sky::before {
  content: "";
  position: absolute;
  top: 0.8rem;
  right: 1.2rem;
  width: 1.5rem;
  height: 1.5rem;
  border-radius: 50%;
  box-shadow: inset -0.35rem -0.2rem #fdf3cf;
}

.sky::after {
  content: "";
  position: absolute;
  top: 1rem;
  left: 1.2rem;
  width: 2px;
  height: 2px;
  color: #fff9;
  background: currentColor;
  box-shadow: 2rem 1rem, 7rem -0.2rem, 11rem 0.7rem, 15.5rem 0, -0.3rem 4.5rem, 20.5rem 5.5rem;
}

.roof {
  position: relative;
  height: 1.4rem;
  margin: 0 -0.4rem;
  border: solid transparent;
  border-width: 0 1.1rem 1.4rem;
  border-bottom-color: #3b3560;
}

.roof::before {
  content: "";
  position: absolute;
  top: -0.8rem;
  left: 12%;
  width: 1.3rem;
  height: 0.8rem;
  background: #3b3560;
}

.walls {
  display: flex;
  flex-direction: column-reverse;
  max-height: max(12rem, 100dvh - 30rem);
  border-top: 4px solid var(--trim);
  background: var(--wall);
}

.story {
  display: flex;
  gap: 0.45rem;
  height: 3.1rem;
  min-height: 0;
  padding: 0.4rem 0.7rem;
  border-bottom: 2px solid #0002;
}

.is-crowded .story { gap: 2px; height: 1.4rem; padding-block: 1px; border: 0; }
.is-crowded .window { border-radius: 1px; }
.is-crowded span { display: none; }

.window {
  --glazing-bars: linear-gradient(90deg, #0002 1px, transparent 0) center / 1.7rem;
  display: grid;
  flex-basis: 0;
  place-content: center;
  min-width: 2px;
  overflow: hidden;
  border-radius: 0.4rem 0.4rem 0.1rem 0.1rem;
  background: var(--glazing-bars), linear-gradient(#fff4, transparent 60%) var(--tone);
  box-shadow: 0 0 0.9rem -0.1rem var(--tone);
  color: var(--night);
  font-size: 0.75rem;
  font-weight: 700;
  white-space: nowrap;
  transition: background-color var(--ease), box-shadow var(--ease);
}

.window.tone-absent { background: var(--glazing-bars) #20264a; box-shadow: none; color: #a3aad0; }
.window.is-carried { outline: 2px solid #fff; outline-offset: 2px; }

.entrance {
  display: flex;
  align-items: end;
  justify-content: center;
  height: 2.4rem;
  background: #463d61;
}

.entrance::before {
  content: "";
  width: 2rem;
  height: 1.9rem;
  border: solid var(--trim);
  border-width: 3px 3px 0;
  border-radius: 1rem 1rem 0 0;
  background: linear-gradient(90deg, #f6b35e 47%, #463d61 0 53%, #f6b35e 0);
}

/* On a narrow screen the list of people needs the room, so the building is drawn small. */
@media (max-width: 52rem) {
  .sky { padding: 1.1rem max(3.2rem, 50% - 9rem) 0; }
  .roof { height: 0.7rem; border-bottom-width: 0.7rem; }
  .walls { max-height: 10rem; }
  .story { gap: 0.25rem; height: 1.3rem; padding-block: 0.12rem; border: 0; }
  .window { font-size: 0.65rem; }
  .entrance { display: none; }
}
