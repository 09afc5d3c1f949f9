{"id":"70f39368-5ab3-4181-83e6-1b332ec71f9b","first_road":42,"stages":[{"placings":[{"place":5,"has_finished":false},{"place":3,"has_finished":true},{"place":4,"has_finished":true},{"place":1,"has_finished":true},{"place":2,"has_finished":true}],"turns":[{"rider":"anouk","ticks":466,"judged":466},{"rider":"chiara","ticks":451,"judged":451},{"rider":"dawit","ticks":355,"judged":355},{"rider":"bram","ticks":226,"judged":226},{"rider":"anouk","ticks":386,"judged":386},{"rider":"chiara","ticks":391,"judged":391},{"rider":"dawit","ticks":381,"judged":381},{"rider":"bram","ticks":410,"judged":410},{"rider":"anouk","ticks":355,"judged":355},{"rider":"chiara","ticks":360,"judged":360},{"rider":"dawit","ticks":357,"judged":357},{"rider":"bram","ticks":349,"judged":349},{"rider":"anouk","ticks":363,"judged":363},{"rider":"chiara","ticks":369,"judged":369},{"rider":"dawit","ticks":359,"judged":359},{"rider":"bram","ticks":362,"judged":156},{"rider":"anouk","ticks":297,"judged":0},{"rider":"chiara","ticks":142,"judged":0},{"rider":"dawit","ticks":242,"judged":0},{"rider":"chiara","ticks":269,"judged":0}]}]}