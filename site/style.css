@import "stet/look";

@palette { color: #ffc94d; gray: neutral }

/* It's always night in the market. */
:root:has(.dark), .dark {
  --gold: #ffc94d;
  --alarm: #ff6259;
  --all-clear: #62e0a0;
  --background: #120f24;
  --foreground: #f6efe4;
  --card: #1d1936;
  --popover: #262045;
  --muted: #2a2449;
  --secondary: #352d5c;
  --selected: #352d5c;
  --accent: #352d5c;
  --muted-foreground: #b5add0;
  --border: #352e58;
  --input: #857cb0;
  --ring: #ffc94d;
  --primary: #ffc94d;
  --primary-text: #ffc94d;
  --primary-foreground: #2a1b00;
  --font-heading: "Iowan Old Style", "Palatino Linotype", Georgia, serif;
}

.cloth-0 { --cloth: #9d7cf4; }
.cloth-1 { --cloth: #6fc04a; }
.cloth-2 { --cloth: #ee6cb4; }
.cloth-3 { --cloth: #3f97ee; }
.cloth-4 { --cloth: #22bfb0; }
.cloth-5 { --cloth: #cf8a58; }

main {
  display: grid;
  grid-template-columns: minmax(0, 1fr);
  gap: 12px;
  max-width: 1480px;
  margin: 0 auto;
  padding: 32px clamp(12px, 2vw, 28px) 48px;
}

/* An awning hangs along the top of the page. */
main::before {
  content: "";
  position: absolute;
  inset: 0 0 auto;
  height: 20px;
  background: repeating-linear-gradient(90deg, #d8483f 0 28px, #f6e7cf 28px 56px);
  mask: radial-gradient(circle at 14px 5px, black 14px, transparent 14.8px) 0 0 / 28px 20px;
}

.masthead { display: flex; flex-wrap: wrap; gap: 8px 24px; align-items: center; justify-content: space-between; }
.masthead h1 { font-size: clamp(1.6rem, 4vw, 2.1rem); line-height: 1.1; }
.masthead em { color: var(--gold); }
