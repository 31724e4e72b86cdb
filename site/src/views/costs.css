.setting {
  display: flex;
  flex-wrap: wrap;
  align-items: center;
  justify-content: center;
  gap: 0 0.35rem;
  margin-top: 0.3rem;
  font-weight: 400;
}

input {
  width: 2.8rem;
  min-height: 1.7rem;
  padding: 0 0.4rem;
  font-weight: 700;
  text-align: end;
}
