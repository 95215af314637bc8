h2, label { overflow-wrap: anywhere; }
fieldset { min-width: 0; }
.parts { max-height: 14rem; overflow-y: auto; }
.parts label { display: flex; min-height: 32px; padding-inline: 4px; align-items: center; }
