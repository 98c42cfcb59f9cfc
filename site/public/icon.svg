<svg xmlns="http://www.w3.org/2000/svg" viewBox="-16 -16 32 32"><circle r="15" fill="#f2802b"/><path d="M0-15V15M-15 0H15" stroke="#3a1a08" stroke-width="1.5"/><g fill="#fff"><circle cx="-6" cy="-1" r="6"/><circle cx="6" cy="-1" r="6"/></g><circle cx="-9" cy="-1" r="3"/><circle cx="3" cy="-1" r="3"/></svg>
