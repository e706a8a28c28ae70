.app { min-height: 100dvh; background: light-dark(#f6f3ea, #161a1b) }
.masthead { display: flex; flex-wrap: wrap; align-items: center; gap: 8px 14px; padding: 10px 20px }
.masthead h1 { margin: 0; font-size: 1.45rem; white-space: nowrap }
.easel { max-width: 860px; padding: 0 20px }
