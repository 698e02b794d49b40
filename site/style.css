@import "stet/look";

/* Paprika, on warm grays. The build works out the other colors from it. */
@palette { color: #c2410c; gray: warm }

:root {
  --font-size: 15px;
  --font-heading: "Iowan Old Style", "Palatino Linotype", Charter, Georgia, serif;
  --radius: 10px;
}

h1, h2, h3, p, li { overflow-wrap: anywhere }
.brand { font-family: var(--font-heading); font-size: 1.15rem }
.person { display: inline-flex; align-items: center; gap: .6rem }
.person > :last-child { white-space: normal; overflow-wrap: anywhere }
.email { display: block; white-space: normal; overflow-wrap: anywhere }

/* A choice of person has their address, which may be wider than a phone. */
[role=option], [popover] label { white-space: normal; overflow-wrap: anywhere }

.menu-editor { max-width: 60rem }
.menu-editor form { max-width: none; gap: .75rem }

.placeholder {
  display: grid;
  justify-items: center;
  gap: 1rem;
  padding: 14vh 1rem;
  text-align: center;
}

.placeholder > svg, .welcome .mark {
  width: 5rem;
  height: 5rem;
  padding: 1.1rem;
  border-radius: 50%;
  background: var(--selected);
  color: var(--primary-text);
}

.placeholder > * { margin: 0 }
.placeholder p { max-width: 28rem; color: var(--muted-foreground) }

.welcome {
  display: grid;
  grid-template-columns: repeat(auto-fit, minmax(min(20rem, 100%), 1fr));
  gap: 2rem 4rem;
  place-content: center;
  align-items: center;
  max-width: 58rem;
  min-height: 100dvh;
  margin-inline: auto;
  padding: 1.5rem;
}

.welcome h1 { font-size: clamp(2rem, 5vw, 3rem); line-height: 1.1 }
.welcome .pitch { font-size: 1.15rem; color: var(--muted-foreground) }

.sign-in { width: 100%; max-width: 24rem; margin-inline: auto }
.signed-out { visibility: hidden }
.sign-in-again { width: 26rem; border: 0; background: none; box-shadow: none }
.sign-in-again[open] { display: grid; gap: 1rem }
.sign-in-again > .row { order: -1 }
.sign-in-again::backdrop { background: var(--background) }
fieldset[name=code] { display: contents }
