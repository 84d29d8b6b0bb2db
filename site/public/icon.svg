<svg xmlns="http://www.w3.org/2000/svg" viewBox="-22 -54 104 104"><rect x="-22" y="-54" width="104" height="104" rx="22" fill="#061726"/><path fill="#7fe3d4" d="M-16 3C-16-9-2-15 13-15C31-15 41-3 52-3C57-3 59-7 60-11C55-13 52-18 52-23C58-22 62-20 64-16C67-20 72-21 77-20C75-14 71-11 66-10C65 7 46 18 18 18C0 18-16 14-16 3Z"/><circle r="3" fill="#061726"/></svg>
